1. Attendance and apologies
Present: Cllr. Okonkwo-Hale (Mayor, in the chair), Cllr. Thrupp, Cllr. Nair, Cllr. Bellweather, Cllr. Sandoval, Cllr. Finch and Cllr. Mabey, with the Town Clerk and thirty-one members of the public. Apologies were received from Cllr. Lovage.
2. Minutes of the last meeting
The minutes were approved with two amendments. Cllr. Thrupp asked that it be noted that he still had his doubts about the goose.
3. The Corn Hall clock
The keeper of the clock reported that it has struck thirteen at midnight since the storm, and that a night silencer would cost £4,800 to fit.
The council considered a petition of 214 signatures asking that the clock be silenced between 11 p.m. and 7 a.m., and a second petition, of 209 signatures, asking that it be left alone. Seventeen people were found to have signed both.
Cllr. Thrupp said that anyone who could not sleep through the chimes should move to Upper Marrowby. There was disorder in the public seats, and the Mayor suspended the meeting for five minutes.
Resolved, by four votes to three, that the chimes be stopped overnight for a trial of six months.
4. The footbridge at Tanner’s Ford
The county engineer’s letter was read. It describes the bridge as safe for ordinary use, and advises that the brass band should no longer cross it in step.
A resident of Mill Lane thanked the council for its prompt attention to the handrail.
Resolved, unanimously, that the Clerk seek three quotations for new decking.
5. The Saturday market
The cheese stall’s request to be moved further from the scented candle stall was granted. The scented candle stall’s request to the same effect was therefore not taken.
Pitch fees will stay at £18 a day until the spring.
6. Close
There being no other business, the Mayor closed the meeting at 9.47 p.m., or by the Corn Hall clock at ten past four.
