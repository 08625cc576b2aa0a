‚O—ğét¤2“d…F!l(‚.Ü—@¼XAfamily,parent,child,note
F1,V7,V8,"same house, different colors"
Xbvolunteer,stimulus,color,tested
V7,A,teal,2025-11-03
V7,Monday,red,2025-11-03
V8,A,red,2025-12-09
XAid,issued,name
V7,2024-03-01,Ann Okafor
V8,2024-04-12,Ben Okafor
Xfmeasure,stimulus,color,count
volunteers,,,2
families,,,1
answers,,,3
answers,A,red,1
answers,A,teal,1
Xvolunteer,former_id,issued
Vk¡2hkæÌ¥W- ÄßÄòîmµ¢3zÃ|ú÷e