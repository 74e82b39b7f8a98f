// The stroke lettering. Each line has a character, the space to its left and right, and the path of
// the pen, in hundredths of the type size. y runs up from the baseline: small letters reach 46,
// capitals 66, and tails -20.
//
//   Mx,y  lift the pen and move          hx,y  a quarter ellipse that sets off horizontally
//   Lx,y  a straight line                vx,y  a quarter ellipse that sets off vertically
//   ox,y  a dot                          Ca,b,c,d,x,y  a cubic curve

A 5 5 M0,0 L26,66 L52,0 M8,20 L44,20
B 12 8 M0,35 L21,35 h37,51 v21,66 L0,66 L0,0 L23,0 h41,18 v23,35 L21,35
C 9 7 M51,55 C47,62,39,67,29,67 h0,33 v29,-1 C39,-1,47,4,51,12
D 12 9 M0,0 L0,66 L18,66 h48,33 v18,0 L0,0
E 12 8 M39,66 L0,66 L0,0 L40,0 M0,34 L35,34
F 12 6 M38,66 L0,66 L0,0 M0,34 L33,34
G 9 10 M51,55 C47,62,39,67,29,67 h0,33 v29,-1 h53,23 L53,31 L31,31
H 12 12 M0,0 L0,66 M46,0 L46,66 M0,34 L46,34
I 8 8 M0,66 L18,66 M9,66 L9,0 M0,0 L18,0
J 6 12 M31,66 L31,16 v15,-1 h0,15
K 12 5 M0,0 L0,66 M41,66 L0,23 M15,38 L43,0
L 12 5 M0,66 L0,0 L37,0
M 12 12 M0,0 L0,66 L29,12 L58,66 L58,0
N 12 12 M0,0 L0,66 L46,0 L46,66
O 9 9 M29,67 h0,33 v29,-1 h58,33 v29,67
P 12 7 M0,0 L0,66 L21,66 h40,47 v21,28 L0,28
Q 9 9 M29,67 h0,33 v29,-1 h58,33 v29,67 M35,16 L57,-6
R 12 7 M0,0 L0,66 L21,66 h39,48 v21,30 L0,30 M21,30 L41,0
S 8 8 M40,56 C37,63,30,67,21,67 h2,50 C2,40,11,37,21,34 C32,31,42,28,42,17 v21,-1 C11,-1,3,3,0,11
T 5 5 M0,66 L48,66 M24,66 L24,0
U 12 12 M0,66 L0,22 v23,-1 h46,22 L46,66
V 5 5 M0,66 L25,0 L50,66
W 6 6 M0,66 L18,0 L38,62 L58,0 L76,66
X 6 6 M1,66 L47,0 M46,66 L0,0
Y 5 5 M0,66 L24,29 L48,66 M24,29 L24,0
Z 8 8 M2,66 L43,66 L0,0 L44,0

a 8 10 M3,40 C6,45,11,47,18,47 h33,33 L33,0 M33,26 L18,26 h0,12 v14,-1 h33,16
b 11 8 M0,68 L0,0 M0,23 v18,47 h37,23 v18,-1 h0,23
c 8 6 M35,39 C32,44,27,47,20,47 h0,23 v20,-1 C27,-1,32,2,35,7
d 8 11 M37,68 L37,0 M37,23 v19,47 h0,23 v19,-1 h37,23
e 8 8 M0,24 L37,24 v19,47 h0,23 v20,-1 C27,-1,32,1,35,6
f 6 5 M9,0 L9,56 v21,68 L25,68 M0,46 L23,46
g 8 11 M37,46 L37,-2 v19,-20 C12,-20,6,-18,3,-13 M37,24 v19,47 h0,24 v19,1 h37,24
h 11 10 M0,68 L0,0 M0,28 v18,47 h33,31 L33,0
i 11 11 M0,46 L0,0 o0,64
j 4 11 M10,46 L10,-10 v0,-20 o10,64
k 11 5 M0,68 L0,0 M30,46 L0,17 M12,28 L32,0
l 11 6 M0,68 L0,9 v9,0
m 11 10 M0,46 L0,0 M0,30 v15,47 h28,33 L28,0 M28,30 v43,47 h56,33 L56,0
n 11 10 M0,46 L0,0 M0,28 v18,47 h33,31 L33,0
o 8 8 M20,47 h0,23 v20,-1 h40,23 v20,47
p 11 8 M0,46 L0,-20 M0,23 v18,47 h37,23 v18,-1 h0,23
q 8 11 M37,46 L37,-20 M37,23 v19,47 h0,23 v19,-1 h37,23
r 11 5 M0,46 L0,0 M0,27 v19,47 L22,47
s 8 8 M30,40 C28,44,23,47,16,47 h1,35 C1,28,8,26,16,24 C24,22,32,19,32,11 v16,-1 C9,-1,3,1,0,7
t 6 6 M8,60 L8,11 v19,0 L24,0 M0,46 L23,46
u 10 11 M33,46 L33,0 M33,18 v15,-1 h0,15 L0,46
v 6 6 M0,46 L18,0 L36,46
w 6 6 M0,46 L14,0 L29,44 L44,0 L58,46
x 7 7 M1,46 L35,0 M34,46 L0,0
y 6 6 M0,46 L19,0 M37,46 L15,-11 C13,-17,9,-20,3,-20
z 8 8 M1,46 L32,46 L0,0 L33,0

0 9 9 M19,67 C6,67,0,54,0,33 C0,12,6,-1,19,-1 C32,-1,38,12,38,33 C38,54,32,67,19,67
1 9 16 M0,53 L18,66 L18,0
2 9 9 M1,52 C3,61,9,67,19,67 h37,49 C37,33,14,22,0,0 L38,0
3 9 9 M2,57 C5,63,11,67,19,67 h35,51 v18,35 L14,35 M18,35 h38,17 v19,-1 C10,-1,3,3,0,10
4 7 7 M32,0 L32,66 L0,18 L42,18
5 9 9 M35,66 L6,66 L3,36 C7,40,12,42,19,42 h38,21 v18,-1 C10,-1,3,3,0,9
6 9 9 M34,61 C31,65,27,67,21,67 C7,67,0,53,0,30 L0,21 v19,-1 h38,21 v19,42 h0,21
7 9 8 M0,66 L38,66 L12,0
8 9 9 M19,36 h3,52 v19,67 h35,52 v19,36 h0,17 v19,-1 h38,17 v19,36
9 9 9 M4,5 C7,1,11,-1,17,-1 C31,-1,38,13,38,36 L38,45 v19,67 h0,45 v19,24 h38,45

! 13 13 M0,66 L0,19 o0,1
" 10 10 M0,68 L0,49 M14,68 L14,49
# 7 7 M18,66 L9,0 M38,66 L29,0 M3,45 L47,45 M0,21 L44,21
$ 9 9 M36,53 C33,59,27,62,19,62 h2,48 C2,39,10,36,19,34 C29,31,38,28,38,19 v19,4 C10,4,3,7,0,14 M19,73 L19,-7
% 8 8 M12,67 h0,52 v12,37 h24,52 v12,67 M52,29 h40,14 v52,-1 h64,14 v52,29 M53,66 L11,0
& 8 6 M52,0 L15,42 C11,46,9,50,9,55 v22,67 h35,55 C35,40,0,35,0,16 v19,-1 C34,-1,45,11,48,30
' 10 10 M0,68 L0,49
( 10 7 M15,72 C5,60,0,45,0,28 C0,11,5,-4,15,-16
) 7 10 M0,72 C10,60,15,45,15,28 C15,11,10,-4,0,-16
* 8 8 M14,68 L14,54 M0,58 L14,54 L28,58 M5,41 L14,54 L23,41
+ 9 9 M0,30 L38,30 M19,49 L19,11
, 8 11 o4,1 M5,1 C5,-5,3,-9,0,-13
- 9 9 M0,26 L19,26
. 11 11 o0,1
/ 6 6 M0,-7 L25,70
: 12 12 o0,1 o0,43
; 9 12 o4,43 o4,1 M5,1 C5,-5,3,-9,0,-13
< 9 9 M36,49 L0,30 L36,11
= 9 9 M0,40 L38,40 M0,20 L38,20
> 9 9 M0,49 L36,30 L0,11
? 8 8 M0,55 C2,62,8,67,17,67 h33,52 C33,37,16,38,16,20 o16,1
@ 8 8 M50,26 v37,42 h22,26 v36,10 h50,26 M50,42 L50,19 v59,9 h72,30 v37,64 h0,26 v36,-12 C42,-12,48,-11,53,-9
[ 12 7 M14,71 L0,71 L0,-15 L14,-15
\ 6 6 M0,70 L25,-7
] 7 12 M0,71 L14,71 L14,-15 L0,-15
^ 8 8 M0,40 L16,66 L32,40
_ 4 4 M0,-13 L44,-13
` 9 9 M0,69 L10,57
{ 7 7 M20,71 h10,61 L10,39 v0,28 h10,17 L10,-5 v20,-15
| 13 13 M0,71 L0,-19
} 7 7 M0,71 h10,61 L10,39 v20,28 h10,17 L10,-5 v0,-15
~ 8 8 M0,26 C4,37,12,36,19,30 C26,24,34,23,38,34

// Letters that accents.stet can't put together from the ones above.
Æ 4 8 M0,0 L34,66 L73,66 M38,66 L38,0 L74,0 M38,34 L69,34 M10,20 L38,20
æ 8 8 M3,40 C6,45,11,47,18,47 h33,33 L33,16 M33,25 L18,25 h0,12 v14,-1 h33,16 M33,25 L68,25 v51,47 h33,23 v52,-1 C58,-1,63,1,66,6
Œ 9 8 M74,66 L29,66 h0,33 v29,0 L75,0 M39,66 L39,0 M39,34 L70,34
œ 8 8 M19,47 h0,23 v19,-1 h37,23 v19,47 M37,24 L72,24 v55,47 h37,23 v56,-1 C62,-1,67,1,70,6
Ø 9 9 M29,67 h0,33 v29,-1 h58,33 v29,67 M2,-3 L56,69
ø 8 8 M20,47 h0,23 v20,-1 h40,23 v20,47 M1,-4 L39,50
Ð 5 9 M8,0 L8,66 L26,66 h56,33 v26,0 L8,0 M0,34 L26,34
Đ 5 9 M8,0 L8,66 L26,66 h56,33 v26,0 L8,0 M0,34 L26,34
ð 8 8 M39,22 v20,44 h0,22 v20,-1 h39,22 C39,43,29,59,12,68 M11,54 L34,66
đ 8 5 M37,68 L37,0 M37,23 v19,47 h0,23 v19,-1 h37,23 M23,59 L45,59
Þ 12 7 M0,0 L0,66 M0,52 L21,52 h40,33 v21,15 L0,15
þ 11 8 M0,68 L0,-20 M0,23 v18,47 h37,23 v18,-1 h0,23
ß 11 7 M0,0 L0,52 v16,68 h31,54 C31,44,19,43,19,35 C19,26,39,26,39,12 v24,-1 C19,-1,15,0,12,3
ẞ 12 7 M0,0 L0,44 v22,67 C31,67,38,64,43,58 L24,38 h48,19 v29,-1 C23,-1,19,0,16,3
Ł 5 5 M8,66 L8,0 L45,0 M0,26 L24,43
ł 5 5 M9,68 L9,9 v18,0 M0,29 L19,43
Ħ 5 5 M7,0 L7,66 M53,0 L53,66 M7,32 L53,32 M0,51 L60,51
ħ 5 10 M7,68 L7,0 M7,28 v25,47 h40,31 L40,0 M0,59 L22,59
Ŧ 5 5 M0,66 L48,66 M24,66 L24,0 M11,34 L37,34
ŧ 6 6 M8,60 L8,11 v19,0 L24,0 M0,46 L23,46 M0,28 L21,28
Ŋ 12 12 M0,0 L0,66 L46,0 M46,66 L46,-6 v32,-20
ŋ 11 10 M0,46 L0,0 M0,28 v18,47 h33,31 L33,-10 v23,-20
Ə 9 9 M6,56 C11,63,18,67,28,67 h56,33 v28,-1 h0,32 L56,32
ə 8 8 M37,22 L0,22 v18,-1 h37,23 v17,47 C10,47,5,45,2,40
ı 11 11 M0,46 L0,0
ȷ 4 11 M10,46 L10,-10 v0,-20
ď 8 4 M37,68 L37,0 M37,23 v19,47 h0,23 v19,-1 h37,23 M52,69 L49,54
ť 6 5 M8,60 L8,11 v19,0 L24,0 M0,46 L23,46 M26,73 L23,59
ľ 11 4 M0,68 L0,9 v9,0 M15,69 L12,54
Ľ 12 5 M0,66 L0,0 L37,0 M22,67 L19,51
ģ 8 11 M37,46 L37,-2 v19,-20 C12,-20,6,-18,3,-13 M37,24 v19,47 h0,24 v19,1 h37,24 M22,71 L17,59
ỵ 6 6 M0,46 L19,0 M37,46 L15,-11 C13,-17,9,-20,3,-20 o31,-14

// Punctuation and signs from word processors and addresses.
‘ 9 9 o1,56 M0,56 C0,62,2,66,5,70
’ 9 9 o4,67 M5,67 C5,61,3,57,0,53
ʻ 9 9 o1,56 M0,56 C0,62,2,66,5,70
ʼ 9 9 o4,67 M5,67 C5,61,3,57,0,53
‚ 8 11 o4,1 M5,1 C5,-5,3,-9,0,-13
“ 9 9 o1,56 M0,56 C0,62,2,66,5,70 o17,56 M16,56 C16,62,18,66,21,70
” 9 9 o4,67 M5,67 C5,61,3,57,0,53 o20,67 M21,67 C21,61,19,57,16,53
„ 8 11 o4,1 M5,1 C5,-5,3,-9,0,-13 o20,1 M21,1 C21,-5,19,-9,16,-13
« 8 9 M13,40 L0,24 L13,8 M30,40 L17,24 L30,8
» 9 8 M0,40 L13,24 L0,8 M17,40 L30,24 L17,8
´ 9 9 M10,69 L0,57
‐ 9 9 M0,26 L19,26
‑ 9 9 M0,26 L19,26
– 8 8 M0,26 L38,26
— 8 8 M0,26 L80,26
… 11 11 o0,1 o24,1 o48,1
· 11 11 o0,30
• 11 11 M3,33 h0,30 v3,27 h6,30 v3,33
¡ 13 13 M0,-20 L0,27 o0,45
¿ 8 8 M33,-9 C31,-16,25,-21,16,-21 h0,-6 C0,9,17,8,17,26 o17,45
° 9 9 M11,67 h0,56 v11,45 h22,56 v11,67
º 9 9 M12,67 h0,54 v12,41 h24,54 v12,67 M1,29 L23,29
ª 9 9 M23,54 v12,67 h0,54 v12,41 h23,54 M23,67 L23,41 M1,29 L23,29
№ 12 8 M0,0 L0,66 L40,0 L40,66 M67,50 h55,37 v67,24 h79,37 v67,50 M56,11 L78,11
½ 8 8 M0,60 L10,67 L10,33 M48,66 L12,0 M45,26 C46,31,50,34,55,34 h65,25 C65,17,52,11,44,0 L66,0
¼ 8 8 M0,60 L10,67 L10,33 M48,66 L12,0 M61,0 L61,34 L41,9 L67,9
¾ 8 8 M1,63 C7,70,20,68,20,59 v10,51 h21,42 C21,32,6,30,0,38 M56,66 L20,0 M68,0 L68,34 L48,9 L74,9
× 10 10 M0,46 L32,14 M32,46 L0,14
€ 6 7 M51,60 C47,65,42,67,35,67 h8,33 v35,-1 C42,-1,47,1,51,6 M0,41 L36,41 M0,26 L33,26
£ 8 8 M39,57 C37,63,32,67,25,67 h10,50 L10,18 C10,10,7,4,1,0 L41,0 M0,34 L28,34
¥ 6 6 M0,66 L22,33 L44,66 M22,33 L22,0 M5,31 L39,31 M5,16 L39,16
¢ 8 7 M35,45 C32,50,27,53,20,53 h0,30 v20,7 C27,7,32,10,35,15 M20,64 L20,-4
© 8 8 M35,68 h0,33 v35,-2 h70,33 v35,68 M47,44 C45,48,41,50,36,50 h21,33 v36,16 C41,16,45,18,47,22
® 8 8 M35,68 h0,33 v35,-2 h70,33 v35,68 M24,16 L24,50 L37,50 h47,41 v37,32 L24,32 M37,32 L47,16
™ 7 10 M0,66 L22,66 M11,66 L11,40 M33,40 L33,66 L46,46 L59,66 L59,40
