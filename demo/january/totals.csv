measure,stimulus,color,count
volunteers,,,2
families,,,1
answers,,,3
answers,A,red,1
answers,A,teal,1
