‚O—ğ8?»“d…F!l(‚.Ü—@¼XBfamily,parent,child,note
F1,S41,V8,"same house, different colors"
Xxvolunteer,stimulus,color,tested
S41,A,teal,2025-11-03
S41,Monday,red,2025-11-03
V8,A,red,2025-12-09
V7,A,red,2026-05-21
X[id,issued,name
S41,2026-02-15,Ann Okafor
V8,2024-04-12,Ben Okafor
V7,2026-05-20,Cleo Marsh
Xfmeasure,stimulus,color,count
volunteers,,,3
families,,,1
answers,,,4
answers,A,red,2
answers,A,teal,1
X-volunteer,former_id,issued
S41,V7,2024-03-01
HçØkb!ş¥Øi/v”TG1ì3L‘Ùß0âkç