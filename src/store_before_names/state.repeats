C¤N
%½HaØ£l¿Ê9i»ú1cÊƒÏ†ş5•$í7QÕ