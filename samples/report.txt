#  label  old    new     new score  title
1  junk   junk   junk      >0.9999  Claim your prize
2  good   inbox  inbox     <0.0001  Tuesday
3  junk   inbox  junk      >0.9999  The merchant's fortune
4  good   inbox  inbox      0.0057  Club newsletter
5  junk   junk   unsure     0.2792  Padded with stolen text
6  junk   inbox  unsure     0.5000  Odd spelling
7  good   junk   unsure     0.6429  Kittens
8  good   junk   unsure     0.8077  Trip
9  good   junk   unsure     0.9000  Raffle

== Changed folders ==

#3 The merchant's fortune (junk): inbox -> junk
  inbox -> junk  underflow: a product began to vanish at word 91 of 187, and in the end both did
  new clues      click 0.9167, cash 0.9000, claim 0.9000, account 0.8750, offer 0.8750 and 10 more

#5 Padded with stolen text (junk): junk -> unsure
  junk by luck     underflow: a product began to vanish at word 19 of 90, and in the end both did
  junk -> inbox    repeated words count once: claim, cash, click, prize, your and 5 more
  inbox -> unsure  equally strong clues lost the tie for a place: kit, me, next, noon, plan and 5 more
  word order       the old filter says inbox with its words reversed
  new clues        click 0.9167, cash 0.9000, claim 0.9000, prize 0.8750, now 0.7857 and 10 more

#6 Odd spelling (junk): inbox -> unsure
  inbox -> unsure  unknown words no longer count as good: ch3ap, d1screet, n0, prescr1ption, sh1pping and 1 more
  new clues        none

#7 Kittens (good): junk -> unsure
  junk -> unsure  repeated words count once: free
  new clues       free 0.6429

#8 Trip (good): junk -> unsure
  junk -> unsure  rare words are tempered: zurich, in
  new clues       zurich 0.7500, in 0.5833

#9 Raffle (good): junk -> unsure
  junk -> unsure  a score exactly on the junk threshold is no longer junk
  new clues       cash 0.9000

== Same folder, but the old verdict was an accident ==

#4 Club newsletter (good): inbox -> inbox
  inbox by luck  underflow: a product began to vanish at word 46 of 236, and in the end both did
  new clues      are 0.0833, click 0.9167, bring 0.1000, thanks 0.1000, cash 0.9000 and 10 more

                       inbox  unsure  junk
good mail, old filter      2       0     3
good mail, new filter      2       3     0
junk mail, old filter      2       0     2
junk mail, new filter      0       2     2

Changed folder: 6 of 9
Old verdict came from vanishing products: 3
Old verdict depended on word order: 1
