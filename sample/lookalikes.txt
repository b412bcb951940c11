# Each line lists characters or sequences that look alike. This is a start, and far from complete.

# Within ASCII
l I 1 |
O 0
m rn
w vv
d cl
- U+2010 U+2012 U+2013 U+2212
' U+2018 U+2019 U+02BC

# Small letters in Cyrillic, Greek, Armenian and extended Latin
a а α ɑ
c с ϲ ᴄ
d ԁ
e е
f ſ
g ɡ ց
h һ հ
i і ι ı ɩ
j ј ϳ ȷ
l ӏ ǀ
n ո
o о ο օ ᴏ
p р ρ
q ԛ
s ѕ ꜱ
u υ ս
v ν ѵ ᴠ
w ԝ ᴡ
x х ×
y у ү
z ᴢ

# Capitals in Cyrillic and Greek
A А Α
B В Β
C С Ϲ
E Е Ε
H Н Η
I І Ӏ Ι
J Ј Ϳ
K К Κ
M М Μ
N Ν
O О Ο
P Р Ρ
S Ѕ
T Т Τ
X Х Χ
Y Ү Υ
Z Ζ

# Kanji and katakana
力 カ
工 エ
口 ロ
一 ー

# A dot above is lost on a letter that has one
i iU+0307
j jU+0307
ị ịU+0307
į įU+0307
