{"class":{"pupils":[{"id":0,"name":"Ambrose Abara","nature":{"seed":3116765813,"sex":"boy","ranges":{"skin":{"low":0,"high":100},"hair":{"low":0,"high":100},"curl":{"low":0,"high":100},"face":{"low":0,"high":100},"nose":{"low":0,"high":100},"height":{"low":0,"high":100},"mischief":{"low":0,"high":100}}},"is_locked":false,"notes":""},{"id":1,"name":"Farah Achterberg","nature":{"seed":2808172103,"sex":"girl","ranges":{"skin":{"low":0,"high":100},"hair":{"low":0,"high":100},"curl":{"low":0,"high":100},"face":{"low":0,"high":100},"nose":{"low":0,"high":100},"height":{"low":0,"high":100},"mischief":{"low":0,"high":100}}},"is_locked":false,"notes":""},{"id":2,"name":"Orla Nakamura","nature":{"seed":3639632037,"sex":"girl","ranges":{"skin":{"low":0,"high":100},"hair":{"low":0,"high":100},"curl":{"low":0,"high":100},"face":{"low":0,"high":100},"nose":{"low":0,"high":100},"height":{"low":0,"high":100},"mischief":{"low":0,"high":100}}},"is_locked":false,"notes":""},{"id":3,"name":"Asha Fairlie","nature":{"seed":1984398050,"sex":"girl","ranges":{"skin":{"low":0,"high":100},"hair":{"low":0,"high":100},"curl":{"low":0,"high":100},"face":{"low":0,"high":100},"nose":{"low":0,"high":100},"height":{"low":0,"high":100},"mischief":{"low":0,"high":100}}},"is_locked":false,"notes":""},{"id":4,"name":"Barnaby Rook","nature":{"seed":3510915490,"sex":"boy","ranges":{"skin":{"low":0,"high":100},"hair":{"low":0,"high":100},"curl":{"low":0,"high":100},"face":{"low":0,"high":100},"nose":{"low":0,"high":100},"height":{"low":0,"high":100},"mischief":{"low":0,"high":100}}},"is_locked":false,"notes":""},{"id":5,"name":"Rufus Banerjee","nature":{"seed":2561022121,"sex":"boy","ranges":{"skin":{"low":0,"high":100},"hair":{"low":0,"high":100},"curl":{"low":0,"high":100},"face":{"low":0,"high":100},"nose":{"low":0,"high":100},"height":{"low":0,"high":100},"mischief":{"low":0,"high":100}}},"is_locked":false,"notes":""},{"id":6,"name":"Enid Ibarra","nature":{"seed":17971598,"sex":"girl","ranges":{"skin":{"low":0,"high":100},"hair":{"low":0,"high":100},"curl":{"low":0,"high":100},"face":{"low":0,"high":100},"nose":{"low":0,"high":100},"height":{"low":0,"high":100},"mischief":{"low":0,"high":100}}},"is_locked":false,"notes":""},{"id":7,"name":"Felix Castell","nature":{"seed":4120501705,"sex":"boy","ranges":{"skin":{"low":0,"high":100},"hair":{"low":0,"high":100},"curl":{"low":0,"high":100},"face":{"low":0,"high":100},"nose":{"low":0,"high":100},"height":{"low":0,"high":100},"mischief":{"low":0,"high":100}}},"is_locked":false,"notes":""},{"id":8,"name":"Ned Crake","nature":{"seed":371512226,"sex":"boy","ranges":{"skin":{"low":0,"high":100},"hair":{"low":0,"high":100},"curl":{"low":0,"high":100},"face":{"low":0,"high":100},"nose":{"low":0,"high":100},"height":{"low":0,"high":100},"mischief":{"low":0,"high":100}}},"is_locked":false,"notes":""},{"id":9,"name":"Wilf Thackray","nature":{"seed":1682297708,"sex":"boy","ranges":{"skin":{"low":0,"high":100},"hair":{"low":0,"high":100},"curl":{"low":0,"high":100},"face":{"low":0,"high":100},"nose":{"low":0,"high":100},"height":{"low":0,"high":100},"mischief":{"low":0,"high":100}}},"is_locked":false,"notes":""},{"id":10,"name":"Pearl Stroud","nature":{"seed":1527483475,"sex":"girl","ranges":{"skin":{"low":0,"high":100},"hair":{"low":0,"high":100},"curl":{"low":0,"high":100},"face":{"low":0,"high":100},"nose":{"low":0,"high":100},"height":{"low":0,"high":100},"mischief":{"low":0,"high":100}}},"is_locked":false,"notes":""},{"id":11,"name":"Oscar Gorse","nature":{"seed":2403227838,"sex":"boy","ranges":{"skin":{"low":0,"high":100},"hair":{"low":0,"high":100},"curl":{"low":0,"high":100},"face":{"low":0,"high":100},"nose":{"low":0,"high":100},"height":{"low":0,"high":100},"mischief":{"low":0,"high":100}}},"is_locked":false,"notes":""},{"id":12,"name":"Alfie Quarrie","nature":{"seed":4220985422,"sex":"boy","ranges":{"skin":{"low":0,"high":100},"hair":{"low":0,"high":100},"curl":{"low":0,"high":100},"face":{"low":0,"high":100},"nose":{"low":0,"high":100},"height":{"low":0,"high":100},"mischief":{"low":0,"high":100}}},"is_locked":false,"notes":""},{"id":13,"name":"Monty Chaudhry","nature":{"seed":4043385259,"sex":"boy","ranges":{"skin":{"low":0,"high":100},"hair":{"low":0,"high":100},"curl":{"low":0,"high":100},"face":{"low":0,"high":100},"nose":{"low":0,"high":100},"height":{"low":0,"high":100},"mischief":{"low":0,"high":100}}},"is_locked":false,"notes":""},{"id":14,"name":"Bridget Finch","nature":{"seed":2274122175,"sex":"girl","ranges":{"skin":{"low":0,"high":100},"hair":{"low":0,"high":100},"curl":{"low":0,"high":100},"face":{"low":0,"high":100},"nose":{"low":0,"high":100},"height":{"low":0,"high":100},"mischief":{"low":0,"high":100}}},"is_locked":false,"notes":""},{"id":15,"name":"Winnie Drabble","nature":{"seed":2509266233,"sex":"girl","ranges":{"skin":{"low":0,"high":100},"hair":{"low":0,"high":100},"curl":{"low":0,"high":100},"face":{"low":0,"high":100},"nose":{"low":0,"high":100},"height":{"low":0,"high":100},"mischief":{"low":0,"high":100}}},"is_locked":false,"notes":""},{"id":16,"name":"Omar Calloway","nature":{"seed":3939017139,"sex":"boy","ranges":{"skin":{"low":0,"high":100},"hair":{"low":0,"high":100},"curl":{"low":0,"high":100},"face":{"low":0,"high":100},"nose":{"low":0,"high":100},"height":{"low":0,"high":100},"mischief":{"low":0,"high":100}}},"is_locked":false,"notes":""},{"id":17,"name":"Edmund Pike","nature":{"seed":1257788963,"sex":"boy","ranges":{"skin":{"low":0,"high":100},"hair":{"low":0,"high":100},"curl":{"low":0,"high":100},"face":{"low":0,"high":100},"nose":{"low":0,"high":100},"height":{"low":0,"high":100},"mischief":{"low":0,"high":100}}},"is_locked":false,"notes":""},{"id":18,"name":"Margot Wren","nature":{"seed":2115213338,"sex":"girl","ranges":{"skin":{"low":0,"high":100},"hair":{"low":0,"high":100},"curl":{"low":0,"high":100},"face":{"low":0,"high":100},"nose":{"low":0,"high":100},"height":{"low":0,"high":100},"mischief":{"low":0,"high":100}}},"is_locked":false,"notes":""},{"id":19,"name":"Freya Eberhart","nature":{"seed":3512074045,"sex":"girl","ranges":{"skin":{"low":0,"high":100},"hair":{"low":0,"high":100},"curl":{"low":0,"high":100},"face":{"low":0,"high":100},"nose":{"low":0,"high":100},"height":{"low":0,"high":100},"mischief":{"low":0,"high":100}}},"is_locked":false,"notes":""},{"id":20,"name":"Arthur Vance","nature":{"seed":4189929860,"sex":"boy","ranges":{"skin":{"low":0,"high":100},"hair":{"low":0,"high":100},"curl":{"low":0,"high":100},"face":{"low":0,"high":100},"nose":{"low":0,"high":100},"height":{"low":0,"high":100},"mischief":{"low":0,"high":100}}},"is_locked":false,"notes":""},{"id":21,"name":"Ada Duarte","nature":{"seed":622886157,"sex":"girl","ranges":{"skin":{"low":0,"high":100},"hair":{"low":0,"high":100},"curl":{"low":0,"high":100},"face":{"low":0,"high":100},"nose":{"low":0,"high":100},"height":{"low":0,"high":100},"mischief":{"low":0,"high":100}}},"is_locked":false,"notes":""},{"id":22,"name":"Vera Wainscot","nature":{"seed":3944661247,"sex":"girl","ranges":{"skin":{"low":0,"high":100},"hair":{"low":0,"high":100},"curl":{"low":0,"high":100},"face":{"low":0,"high":100},"nose":{"low":0,"high":100},"height":{"low":0,"high":100},"mischief":{"low":0,"high":100}}},"is_locked":false,"notes":""},{"id":23,"name":"Zora Pargeter","nature":{"seed":1440718769,"sex":"girl","ranges":{"skin":{"low":0,"high":100},"hair":{"low":0,"high":100},"curl":{"low":0,"high":100},"face":{"low":0,"high":100},"nose":{"low":0,"high":100},"height":{"low":0,"high":100},"mischief":{"low":0,"high":100}}},"is_locked":false,"notes":""}],"ranges":{"skin":{"low":0,"high":100},"hair":{"low":0,"high":100},"curl":{"low":0,"high":100},"face":{"low":0,"high":100},"nose":{"low":0,"high":100},"height":{"low":0,"high":100},"mischief":{"low":0,"high":100}},"intake":"mixed","ties":[],"next_id":24},"school":"Larkfield School","first_year":1954}