id,issued,name
S41,2026-02-15,Ann Okafor
V8,2024-04-12,Ben Okafor
V7,2026-05-20,Cleo Marsh
