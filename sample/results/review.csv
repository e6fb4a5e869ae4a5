decision,case,earlier_page,earlier_line,earlier_household,earlier_entry,later_page,later_line,later_household,later_entry,pair_score,from_housemates,score,doubt
,1,4,9,14,"Thomas Brown, Lodger, M, 20, Ashcombe",8,9,26,"Thos Brown, Head, M, 30, Ashcombe",26,0,26,another pair is close or better
,1,3,10,12,"Thomas Brown, Servant, M, 19, Ashcombe",8,9,26,"Thos Brown, Head, M, 30, Ashcombe",25,0,25,another pair is close or better
