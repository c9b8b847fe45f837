1. Attendance
Present: Cllr. Bellweather (in the chair), Cllr. Finch, Cllr. Lovage and Cllr. Nair, with the Town Clerk and twelve plot holders.
2. The disputed marrow
The committee heard an appeal against the result of the Heaviest Marrow class at the town show. The winning entry weighed 41 kilograms, and was found after the prize-giving to have been filled with water.
Resolved, by three votes to one, that the cup be held at the Corn Hall until next year, and that in future all entries be tapped.
3. Sheds
The structure on plot 14 has two storeys and a balcony. The committee agreed that it is a shed.
4. The waiting list
There are 26 households waiting for a plot. Plots left untended for a year will be offered to the next in line.
5. Close
The meeting closed at 8.20 p.m., when the hall was needed for badminton.
