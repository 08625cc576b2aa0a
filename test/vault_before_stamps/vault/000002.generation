‚O—ðR+>¡h…F!l(‚.Ü—@¼X?family,parent,child,note
F1,,V8,"same house, different colors"
XHvolunteer,stimulus,color,tested
V8,A,red,2025-12-09
V7,A,red,2026-05-21
XAid,issued,name
V8,2024-04-12,Ben Okafor
V7,2026-05-20,Cleo Marsh
XUmeasure,stimulus,color,count
volunteers,,,2
families,,,1
answers,,,2
answers,A,red,2
Xvolunteer,former_id,issued
ÇÕQ#‡sDl?{rU<ì.#,øôî›i
¸úaK