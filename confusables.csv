letter,lookalike,note
o,0,digit zero
l,1,digit one
l,I,latin capital letter i
a,а,cyrillic small letter a
c,с,cyrillic small letter es
d,ԁ,cyrillic small letter komi de
e,е,cyrillic small letter ie
h,һ,cyrillic small letter shha
i,і,cyrillic small letter byelorussian-ukrainian i
j,ј,cyrillic small letter je
k,к,cyrillic small letter ka
l,ӏ,cyrillic small letter palochka
o,о,cyrillic small letter o
p,р,cyrillic small letter er
q,ԛ,cyrillic small letter qa
s,ѕ,cyrillic small letter dze
w,ԝ,cyrillic small letter we
x,х,cyrillic small letter ha
y,у,cyrillic small letter u
a,α,greek small letter alpha
i,ι,greek small letter iota
k,κ,greek small letter kappa
o,ο,greek small letter omicron
p,ρ,greek small letter rho
u,υ,greek small letter upsilon
v,ν,greek small letter nu
x,χ,greek small letter chi
ß,β,greek small letter beta
h,հ,armenian small letter ho
n,ո,armenian small letter vo
o,օ,armenian small letter oh
u,ս,armenian small letter seh
a,ɑ,latin small letter alpha
g,ɡ,latin small letter script g
i,ı,latin small letter dotless i
a,á,latin small letter a with acute
a,ạ,latin small letter a with dot below
e,é,latin small letter e with acute
e,ẹ,latin small letter e with dot below
i,í,latin small letter i with acute
o,ó,latin small letter o with acute
o,ọ,latin small letter o with dot below
u,ú,latin small letter u with acute
-,U+2010,typographer's hyphen
m,rn,latin small letters r and n
w,vv,latin small letter v twice
d,cl,latin small letters c and l
