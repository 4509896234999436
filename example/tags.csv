old_tag,new_tag,date
B1,B17,2023-04-12
