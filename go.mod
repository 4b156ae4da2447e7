module rankshadow

go 1.22
