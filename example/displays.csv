display,width,characters,capitals,forms
bib,8,A-Z -,all_names,{family}|{given:1} {family}|{family:8}
caption,20,A-Za-zÀ-ž .'-,family_name,{name}|{initials} {family}
