module holdings

go 1.22
