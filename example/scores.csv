student,score
ann,90
bo,87.5
cy,80
di,
