athlete,name,preferred
101,Shelly-Ann [Fraser-Pryce],
102,[Nguyễn] Thị Oanh,
103,Jörg [Müller],Jörg [Müller]|Joerg [Mueller]
104,Þór [Sørensen],
105,Paweł [Nowak],
106,John [Smith],
107,Jane [Smith],
108,[苏] 炳添,[Su] Bingtian
110,[Li] Wei,
111,[Li] Wen,
