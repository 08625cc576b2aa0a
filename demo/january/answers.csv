volunteer,stimulus,color,tested
V7,A,teal,2025-11-03
V7,Monday,red,2025-11-03
V8,A,red,2025-12-09
