1. Attendance and apologies
Present: Cllr. Okonkwo-Hale (Mayor, in the chair), Cllr. Thrupp, Cllr. Nair, Cllr. Bellweather, Cllr. Sandoval, Cllr. Finch and Cllr. Lovage, with the Town Clerk and nineteen members of the public. Apologies were received from Cllr. Mabey.
2. The goose on the green
The council received six complaints about the goose known as the Alderman, and a drawing in its defence from Class 2 of the primary school.
The meeting heard that the goose had attacked the postman without provocation. Deliveries to Pond Cottages are now made by way of the churchyard.
Resolved, by five votes to two, that the goose remain, and that a sign be put up.
3. The telephone box library
The library now holds eleven copies of the same thriller. Residents are asked not to give any more.
Resolved, unanimously, that £50 be spent on new shelves.
4. The number 9 bus
The operator proposes to end the Sunday service. The Mayor will write to object.
5. Close
The Mayor closed the meeting at 9.05 p.m., and members left by the side door, the goose being at the front.
