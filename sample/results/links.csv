decision,earlier_page,earlier_line,earlier_household,earlier_entry,later_page,later_line,later_household,later_entry,pair_score,from_housemates,score,status
,3,1,11,"John Smith, Head, M, 41, Ashcombe",7,5,22,"Jno Smyth, Head, M, 50, Ashcombe",19,26,45,proposed
,3,2,11,"Mary Smith, Wife, F, 38, Nether Wick",7,6,22,"Mary Smyth, Wife, F, 47, Netherwick",24,25,49,proposed
,3,3,11,"Wm Smith, Son, M, 16, Ashcombe",7,10,23,"William Smith, Head, M, 26, Ashcombe",22,0,22,proposed
,3,4,11,"Keziah Smith, Daur, F, 13, Ashcombe",8,2,24,"Keziah Thackray, Wife, F, 23, Ashcombe",20,0,20,proposed
,3,5,11,"Ann Smith, Daur, F, 6, Ashcombe",7,7,22,"Anne Smyth, Daur, F, 16, Ashcombe",22,24,46,proposed
,3,6,11,"George Smith, Son, M, 0, Ashcombe",7,8,22,"George Smyth, Son, M, 10, Ashcombe",22,24,46,proposed
,3,8,12,"Hannah Thackwray, Wife, F, 50, Coldharbour",8,4,24,"Hannah Thackray, Mother, F, 61, Coldharbour",27,9,36,proposed
,3,9,12,"Silas Thackwray, Son, M, 14, Coldharbour",8,1,24,"Silas Thackray, Head, M, 24, Coldharbour",28,8,36,proposed
,4,1,13,"John Smith, Head, M, 40, Ashcombe",7,1,21,"John Smith, Head, M, 50, Ashcombe",20,20,40,proposed
,4,2,13,"Eliza Smith, Wife, F, 35, Ashcombe",7,2,21,"Elizabeth Smith, Wife, F, 45, Ashcombe",16,22,38,proposed
,4,3,13,"Henry Smith, Son, M, 9, Ashcombe",7,3,21,"Henry Smith, Son, M, 19, Ashcombe",22,19,41,proposed
,4,4,13,"Sarah Smith, Daur, F, ?, Ashcombe",7,4,21,"Sarah Smith, Daur, F, 14, Ashcombe",14,23,37,proposed
,4,5,14,"Joseph Pennifold, Head, M, 33, Saltby",8,5,25,"Joseph P?nn?f?ld, Head, M, 44, Saltby",22,26,48,proposed
,4,6,14,"Martha Pennifold, Wife, F, 31, Saltby",8,6,25,"Patty P?nn?f?ld, Wife, F, 40, Saltby",22,26,48,proposed
,4,7,14,"James Pennifold, Son, M, 5, Nether Wick",8,7,25,"James P?nn?f?ld, Son, M, 15, Nether Wick",23,25,48,proposed
,4,8,14,"Jane Pennifold, Daur, F, 2, Nether Wick",8,8,25,"Jane P?nn?f?ld, Daur, F, 12, ?",18,25,43,proposed
