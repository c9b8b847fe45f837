1. Attendance
Present: Cllr. Sandoval (in the chair), Cllr. Mabey and Cllr. Thrupp, with the Town Clerk. One member of the public attended, and left on learning that this was not the quiz.
2. The Corn Hall roof
Resolved, without discussion, that £62,000 be set aside for repairs.
3. Biscuits
Resolved, after fifty minutes, that the allowance stay at £6 a meeting.
