measure,stimulus,color,count
volunteers,,,3
families,,,1
answers,,,4
answers,A,red,2
answers,A,teal,1
