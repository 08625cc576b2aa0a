volunteer,stimulus,color,tested
S41,A,teal,2025-11-03
S41,Monday,red,2025-11-03
V8,A,red,2025-12-09
V7,A,red,2026-05-21
