# Mountain search probability sheet
A search coordinator's table, in the terminal, of where a missing walker is likely to be.
