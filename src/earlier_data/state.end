
3905735437 7783 11 2 5109
