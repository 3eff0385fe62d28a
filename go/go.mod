module curriculum

go 1.24
