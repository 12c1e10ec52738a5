ŽÙAG¢Ôy—áa¶UÆÚÈ¼,ÌËàõÊÂžæ›VhSQrkK