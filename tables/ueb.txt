// Uncontracted Unified English Braille, with common signs of mathematics.
// Each line has a character and its dots. A hyphen separates cells.

capital 6
number 3456
letter 56

a 1
b 12
c 14
d 145
e 15
f 124
g 1245
h 125
i 24
j 245
k 13
l 123
m 134
n 1345
o 135
p 1234
q 12345
r 1235
s 234
t 2345
u 136
v 1236
w 2456
x 1346
y 13456
z 1356

1 1
2 12
3 14
4 145
5 15
6 124
7 1245
8 125
9 24
0 245

. 256
, 2
: 25
; 23
! 235
' 3
- 36
( 5-126
) 5-345
[ 46-126
] 46-345
| 456-1256
_ 46-36
% 46-356
& 4-12346
# 456-1456
$ 4-234
° 45-245
′ 2356

+ 5-235
− 5-36
× 5-236
÷ 5-34
* 5-35
/ 456-34
^ 4-26
= 5-2356
< 4-126
> 4-345
± 456-235

α 46-1
β 46-12
γ 46-1245
δ 46-145
ε 46-15
ζ 46-1356
η 46-156
θ 46-1456
ι 46-24
κ 46-13
λ 46-123
μ 46-134
ν 46-1345
ξ 46-1346
ο 46-135
π 46-1234
ρ 46-1235
σ 46-234
τ 46-2345
υ 46-136
φ 46-124
χ 46-12346
ψ 46-13456
ω 46-2456
