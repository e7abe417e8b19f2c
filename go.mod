module stackaudit

go 1.23
