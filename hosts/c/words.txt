안녕
안녕하세요
괜찮아
고마워
달걀
쾅
해
PC방
ㅎㄷㄷ
hello
go
the
what
boom
don't
zzz
