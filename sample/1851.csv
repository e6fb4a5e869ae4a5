page,line,household,forename,surname,relation,sex,age,birthplace
3,1,11,John,Smith,Head,M,41,Ashcombe
3,2,11,Mary,Smith,Wife,F,38,Nether Wick
3,3,11,Wm,Smith,Son,M,16,Ashcombe
3,4,11,Keziah,Smith,Daur,F,13,Ashcombe
3,5,11,Ann,Smith,Daur,F,6,Ashcombe
3,6,11,George,Smith,Son,M,4m,Ashcombe
3,7,12,Ebenezer,Thackwray,Head,M,55,Coldharbour
3,8,12,Hannah,Thackwray,Wife,F,50,Coldharbour
3,9,12,Silas,Thackwray,Son,M,14,Coldharbour
3,10,12,Thomas,Brown,Servant,M,19,Ashcombe
4,1,13,John,Smith,Head,M,40,Ashcombe
4,2,13,Eliza,Smith,Wife,F,35,Ashcombe
4,3,13,Henry,Smith,Son,M,9,Ashcombe
4,4,13,Sarah,Smith,Daur,F,?,Ashcombe
4,5,14,Joseph,Pennifold,Head,M,33,Saltby
4,6,14,Martha,Pennifold,Wife,F,31,Saltby
4,7,14,James,Pennifold,Son,M,5,Nether Wick
4,8,14,Jane,Pennifold,Daur,F,2,Nether Wick
4,9,14,Thomas,Brown,Lodger,M,20,Ashcombe
4,10,15,Dorcas,Yelland,Head,F,78,Saltby
