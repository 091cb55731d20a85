=== junk: Claim your prize
Congratulations! Click now to claim your cash prize.

=== good: Tuesday
Can you bring the seeds to the club on Tuesday? Thanks, Ann

=== junk: The merchant's fortune
Dear friend, I am writing to you today with news that I hope will be welcome. For many years I was the
private secretary of a shipping merchant, a quiet and careful man who lived alone by the harbour and
who trusted nobody with his affairs. When he died last winter he left no family and no will, and it
fell to me to go through his papers. Among them I found the details of a bank account in Zurich that
holds nine million dollars. The bank will close the account at the end of the month unless somebody
comes forward to claim it, and the whole of the cash will then pass to the state. I cannot make the
claim myself, for reasons that I will explain when we know each other better. That is why I need a
partner abroad, and why this matter is so urgent. The transfer is guaranteed and entirely legal. Send
your bank details and a small fee to verify your account, and half of the prize will be yours. Click
to reply now, and please tell nobody of this offer.

=== good: Club newsletter
Here are the notes of the garden club meeting, with thanks to Ann for taking them. We met in the
library on Tuesday, as the hall was being painted, and fourteen members came in spite of the rain. Raj
reported that the tomatoes in the shared greenhouse have recovered from the blight, although the beans
have not, and he asked everyone to wash their tools before moving between the beds. The treasurer said
that we have enough left to mend the fence or to buy a second water butt, but not both, and after a
long talk the fence won by nine votes to five. The seeds that we ordered in the autumn have arrived and
can be collected from the cafe on Sunday. Please bring an envelope. The kids from the school will visit
in March to plant sunflowers, and we need three people to help. Our spring dinner will be at the usual
place, and Sam would like a photo of every plot for the display. The next meeting is in four weeks.
Last of all, a warning: several members have had an urgent note that says they have won a cash prize in
a lottery, and asks for their bank account details. Do not click on it, and do not send any fee. If you
have already given your password, ask the bank to verify every transfer, and claim the money back now.

=== junk: Padded with stolen text
Radio kit working well, books due next holiday, desk closed, so be big, help me plan, hope any were noon
Claim your free cash today! Click now, send your order today, claim your prize!
Claim your free cash today! Click now, send your order today, claim your prize!
Claim your free cash today! Click now, send your order today, claim your prize!
Claim your free cash today! Click now, send your order today, claim your prize!
Claim your free cash today! Click now, send your order today, claim your prize!

=== junk: Odd spelling
Ch3ap v1agra, d1screet sh1pping, n0 prescr1ption

=== good: Kittens
Kittens! Free, free, free, free, free!

=== good: Trip
Landed in Zurich.

=== good: Raffle
Cash only.
