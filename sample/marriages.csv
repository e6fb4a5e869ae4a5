page,line,groom_forename,groom_surname,bride_forename,bride_surname
12,1,Silas,Thackray,Keziah,Smith
12,2,Wm,Smith,Lucy,Gedling
