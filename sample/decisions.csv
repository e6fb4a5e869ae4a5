decision,earlier_page,earlier_line,later_page,later_line
same,4,9,8,9
none,4,10,,
