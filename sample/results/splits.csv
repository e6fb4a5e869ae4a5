split,branch,earlier_page,earlier_line,earlier_household,earlier_entry,later_page,later_line,later_household,later_entry,note
1,1,3,1,11,"John Smith, Head, M, 41, Ashcombe",7,5,22,"Jno Smyth, Head, M, 50, Ashcombe",
1,1,3,2,11,"Mary Smith, Wife, F, 38, Nether Wick",7,6,22,"Mary Smyth, Wife, F, 47, Netherwick",
1,1,3,5,11,"Ann Smith, Daur, F, 6, Ashcombe",7,7,22,"Anne Smyth, Daur, F, 16, Ashcombe",
1,1,3,6,11,"George Smith, Son, M, 0, Ashcombe",7,8,22,"George Smyth, Son, M, 10, Ashcombe",
1,2,3,3,11,"Wm Smith, Son, M, 16, Ashcombe",7,10,23,"William Smith, Head, M, 26, Ashcombe",
1,3,3,4,11,"Keziah Smith, Daur, F, 13, Ashcombe",8,2,24,"Keziah Thackray, Wife, F, 23, Ashcombe",married
