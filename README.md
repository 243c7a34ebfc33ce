# Frogs and the Rubbed Rod
A static electricity puzzle for the terminal.
