Quickest tested plan: 10:17:40, with no stops
Ran 80,454,456 trials
exit 0
Quickest tested plan: 10:17:33, with no stops
Ran 938,016,544 trials
exit 0
Quickest tested plan: 10:17:33, with no stops
Ran 3,742,549,696 trials
exit 0
Quickest tested plan: 10:41:46, with no stops
Ran 93,482,128 trials
exit 0
Quickest tested plan: 10:40:54, with no stops
Ran 1,078,844,504 trials
exit 0
Quickest tested plan: 10:40:53, with no stops
Ran 4,637,346,792 trials
exit 0
Quickest tested plan: 11:40:34, 39 min of it in pullouts
Ran 94,972,456 trials
exit 0
Quickest tested plan: 11:39:21, 39 min of it in pullouts
Ran 1,063,501,792 trials
exit 0
Quickest tested plan: 11:39:14, 39 min of it in pullouts
Ran 4,579,994,624 trials
exit 0
No plan is offered: none that was tested keeps its margin through descent 83.
Ran 35,375,152 trials
exit 1
No plan is offered: none that was tested keeps its margin through descent 83.
Ran 389,185,912 trials
exit 1
No plan is offered: none that was tested keeps its margin through descent 83.
Ran 1,504,502,352 trials
exit 1
Quickest tested plan: 10:29:33, with no stops
Ran 106,691,800 trials
exit 0
Quickest tested plan: 10:29:31, with no stops
Ran 1,155,988,784 trials
exit 0
Quickest tested plan: 10:29:30, with no stops
Ran 4,518,405,808 trials
exit 0
Quickest tested plan: 10:53:14, with no stops
Ran 109,854,136 trials
exit 0
Quickest tested plan: 10:52:44, with no stops
Ran 1,151,319,552 trials
exit 0
Quickest tested plan: 10:52:39, with no stops
Ran 4,796,047,240 trials
exit 0
Quickest tested plan: 11:47:27, 37 min of it in pullouts
Ran 109,951,208 trials
exit 0
Quickest tested plan: 11:46:22, 37 min of it in pullouts
Ran 1,136,906,208 trials
exit 0
Quickest tested plan: 11:46:18, 37 min of it in pullouts
Ran 4,788,802,864 trials
exit 0
No plan is offered: none that was tested keeps its margin through descent 125.
Ran 78,351,936 trials
exit 1
No plan is offered: none that was tested keeps its margin through descent 125.
Ran 818,783,568 trials
exit 1
No plan is offered: none that was tested keeps its margin through descent 125.
Ran 3,485,902,056 trials
exit 1
3610364709 243162
