# Magazine holdings statements

A library for Go that reads and writes statements such as `v.3-7, v.8 no.1-4, 9/10`.
