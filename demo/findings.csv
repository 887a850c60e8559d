id,finding,key,attempts
broke_1005,closed,,
