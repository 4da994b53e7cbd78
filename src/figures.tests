expect "{shown_heat(-0.5)} {shown_heat(99.01)} {shown_margin(15.99)}" == "0 100 15"
