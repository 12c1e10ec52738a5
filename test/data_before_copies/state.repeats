+QΡ·G™7ή°΄SPυπ―d1L°ό†ΦζΆ#ΐ€xδh>