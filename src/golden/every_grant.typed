ada garnet r10 wide 23:00-04:00
ben nolan s9 long 23:00-04:00
go
go
ada dunning r7 long 21:30-02:30
ben nolan s7 long 21:30-02:30
go
go
ada harlan s6 wide 23:00-03:00
ben nolan r7 wide 23:00-03:00
go
ada harlan s2 wide 23:00-04:00
ben kiowa s4 long 23:00-04:00
go
ada harlan q3 long 22:30-03:30
ben kiowa p3 wide 22:30-03:30
go
ada harlan q9 wide 23:30-04:30
ben nolan q8 long 23:30-04:30
go
ada dunning s4 wide 22:30-01:30
ben nolan r4 long 22:30-01:30
go
ada harlan n8 long 21:30-02:30
ben nolan n7 long 21:30-02:30
go
ada harlan n2 long 22:30-03:30
ben jasper n2 long 22:30-03:30
go
ada harlan p3 wide 22:30-01:30
ben fossil p4 wide 22:30-01:30
go
go
ada harlan w11 wide 21:30-00:30
ben kiowa v11 long 21:30-00:30
go
ada dunning s6 wide 21:30-00:30
ben kiowa s5 long 21:30-00:30
go
ada dunning o8 long 22:30-02:30
ben fossil o6 wide 22:30-02:30
go
ada garnet m12 long 23:00-04:00
ben fossil o12 long 23:00-04:00
go
go
go
ada kiowa n14 wide 23:00-03:00
ben jasper p13 long 23:00-03:00
go
ada fossil l10 wide 22:00-02:00
ben jasper m10 wide 22:00-02:00
go
go
ada cutbank q8 wide 23:30-04:30
ben jasper r8 long 23:30-04:30
go
ada cutbank u9 long 23:30-04:30
ben nolan u9 long 23:30-04:30
go
ada cutbank r4 wide 23:30-02:30
ben nolan q3 long 23:30-02:30
go
ada cutbank r10 wide 23:00-04:00
ben nolan r8 wide 23:00-04:00
go
go
ada cutbank i5 long 23:30-04:30
ben nolan i7 long 23:30-04:30
go
