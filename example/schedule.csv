job,kind,first,last,floors,columns,rows
Scaffold stair,stairs,2027-03-01,2027-04-16,Ground..Level 2,5,9
Core stair,stairs,2027-04-12,2027-05-28,Ground..Level 2,12,6
Goods hoist,hoist,2027-03-01,2027-04-30,Ground..Level 2,20,5
Shaft hoist,hoist,2027-05-10,2027-05-28,Ground..Level 2,18,8
Storm drain,trench,2027-03-08,2027-03-19,Ground,14..15,11..12
Steel delivery,crane,2027-03-17,2027-03-18,Ground,8..16,2..4
Water main,trench,2027-03-29,2027-04-06,Ground,2..3,6..7
Precast planks,crane,2027-04-07,2027-04-09,Level 1..Level 2,8..10,4..6
Power duct,trench,2027-04-19,2027-04-23,Ground,20..22,8
Roof plant,crane,2027-05-17,2027-05-19,Level 2,14..18,4..7
