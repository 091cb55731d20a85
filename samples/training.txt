=== junk: You are a winner
Congratulations winner! You have won a cash prize in the lottery. Click to claim your prize now.
=== junk: Final notice
Urgent: this is the final notice of your prize. Claim the cash today, and send us your bank details.
=== junk: Cheap pills
Cheap pills with free shipping. Click now for the best offer of the week, and order today.
=== junk: Account locked
Urgent! Your bank account is locked. Click to verify your password now, or we will close it.
=== junk: A business proposal
Dear friend, I have a million dollars in a bank in Zurich. Send your account details for the transfer.
=== junk: Work from home
Earn cash at home in your free time. This offer is guaranteed, and you can start today.
=== junk: Lottery results
Dear winner, the lottery has a million dollars for you. Send a small fee to claim the transfer.
=== junk: Watches
Cheap watches on sale. Free gift with your order. Click now, as the offer ends on Friday.
=== junk: Loan approved
Your loan is guaranteed. Verify your account and we will transfer the cash to you this week.
=== junk: Free cruise
You have won a free cruise! It is a prize for our best friend. Click to claim it now.

=== good: Lunch
Are you free for lunch on Friday? I can meet you at the cafe at noon. Thanks, Ann
=== good: Garden club
The garden club meeting is on Tuesday. Bring your seeds and a photo of the tomatoes. Thanks!
=== good: Minutes
Here are the notes of the meeting. We will meet in the library next week to plan the sale.
=== good: Sunday
Dear Sam, we are home on Sunday. Come for dinner and bring the kids. Love, Mum
=== good: Photos
Thanks for the photo of the kids in the garden. I will send it to Mum today. Love, Ann
=== good: Library books
Your library books are due on Tuesday. You can bring them to the desk at any time.
=== good: Radio kit
I have the radio kit working now. The notes you gave me were a big help. Thanks, Raj
=== good: Seed order
Our order of seeds is here. I will bring them to the club on Sunday, with the tomatoes.
=== good: Dinner
Dinner is at our home this week. Raj and Ann can come, and I hope you are free as well.
=== good: Bank holiday
The library is closed for the bank holiday, so the club meeting will be at the cafe.
