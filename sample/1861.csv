page,line,household,forename,surname,relation,sex,age,birthplace
7,1,21,John,Smith,Head,M,50,Ashcombe
7,2,21,Elizabeth,Smith,Wife,F,45,Ashcombe
7,3,21,Henry,Smith,Son,M,19,Ashcombe
7,4,21,Sarah,Smith,Daur,F,14,Ashcombe
7,5,22,Jno,Smyth,Head,M,50,Ashcombe
7,6,22,Mary,Smyth,Wife,F,47,Netherwick
7,7,22,Anne,Smyth,Daur,F,16,Ashcombe
7,8,22,George,Smyth,Son,M,10,Ashcombe
7,9,22,Emma,Smyth,Daur,F,7,Ashcombe
7,10,23,William,Smith,Head,M,26,Ashcombe
7,11,23,Lucy,Smith,Wife,F,24,Highmoor
8,1,24,Silas,Thackray,Head,M,24,Coldharbour
8,2,24,Keziah,Thackray,Wife,F,23,Ashcombe
8,3,24,Ebenezer,Thackray,Son,M,1,Coldharbour
8,4,24,Hannah,Thackray,Mother,F,61,Coldharbour
8,5,25,Joseph,P?nn?f?ld,Head,M,44,Saltby
8,6,25,Patty,P?nn?f?ld,Wife,F,40,Saltby
8,7,25,James,P?nn?f?ld,Son,M,15,Nether Wick
8,8,25,Jane,P?nn?f?ld,Daur,F,12,?
8,9,26,Thos,Brown,Head,M,30,Ashcombe
