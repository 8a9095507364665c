# A simulated day, with five prayers and a counter that makes mistakes.
2027-01-04T00:00:00.000Z motion still
2027-01-04T06:00:24.922Z outer break
2027-01-04T06:00:25.072Z inner break
2027-01-04T06:00:25.222Z outer clear
2027-01-04T06:00:25.372Z inner clear
2027-01-04T06:00:26.922Z motion moving
2027-01-04T06:00:37.270Z outer break
2027-01-04T06:00:37.642Z inner break
2027-01-04T06:00:38.013Z outer clear
2027-01-04T06:00:38.385Z inner clear
2027-01-04T06:00:51.592Z outer break
2027-01-04T06:00:51.883Z inner break
2027-01-04T06:00:52.174Z outer clear
2027-01-04T06:00:52.465Z inner clear
2027-01-04T06:00:56.914Z outer break
2027-01-04T06:00:57.230Z inner break
2027-01-04T06:00:57.547Z outer clear
2027-01-04T06:00:57.863Z inner clear
2027-01-04T06:01:34.785Z outer break
2027-01-04T06:01:35.010Z inner break
2027-01-04T06:01:35.236Z outer clear
2027-01-04T06:01:35.461Z inner clear
2027-01-04T06:01:54.351Z outer break
2027-01-04T06:01:54.730Z inner break
2027-01-04T06:01:55.109Z outer clear
2027-01-04T06:01:55.489Z inner clear
2027-01-04T06:02:25.361Z outer break
2027-01-04T06:02:25.754Z inner break
2027-01-04T06:02:26.147Z outer clear
2027-01-04T06:02:26.540Z inner clear
2027-01-04T06:02:37.006Z outer break
2027-01-04T06:02:37.399Z inner break
2027-01-04T06:02:37.792Z outer clear
2027-01-04T06:02:38.185Z inner clear
2027-01-04T06:02:58.814Z outer break
2027-01-04T06:02:59.055Z inner break
2027-01-04T06:02:59.296Z outer clear
2027-01-04T06:02:59.537Z inner clear
2027-01-04T06:13:29.651Z outer break
2027-01-04T06:13:29.685Z inner break
2027-01-04T06:13:29.718Z outer clear
2027-01-04T06:13:29.751Z inner clear
2027-01-04T06:14:01.897Z inner break
2027-01-04T06:14:02.135Z outer break
2027-01-04T06:14:02.373Z inner clear
2027-01-04T06:14:02.611Z outer clear
2027-01-04T06:14:41.308Z inner break
2027-01-04T06:14:41.547Z outer break
2027-01-04T06:14:41.785Z inner clear
2027-01-04T06:14:42.023Z outer clear
2027-01-04T06:15:05.195Z inner break
2027-01-04T06:15:05.390Z outer break
2027-01-04T06:15:05.585Z inner clear
2027-01-04T06:15:05.781Z outer clear
2027-01-04T06:15:19.620Z inner break
2027-01-04T06:15:20.008Z outer break
2027-01-04T06:15:20.397Z inner clear
2027-01-04T06:15:20.785Z outer clear
2027-01-04T06:15:50.537Z inner break
2027-01-04T06:15:50.809Z outer break
2027-01-04T06:15:51.081Z inner clear
2027-01-04T06:15:51.352Z outer clear
2027-01-04T06:16:15.487Z outer break
2027-01-04T06:16:16.154Z inner break
2027-01-04T06:16:16.821Z inner clear
2027-01-04T06:16:17.487Z outer clear
2027-01-04T06:16:38.153Z inner break
2027-01-04T06:16:38.381Z outer break
2027-01-04T06:16:38.610Z inner clear
2027-01-04T06:16:38.838Z outer clear
2027-01-04T06:16:59.188Z inner break
2027-01-04T06:16:59.725Z outer break
2027-01-04T06:17:00.263Z inner clear
2027-01-04T06:17:00.801Z outer clear
2027-01-04T06:17:10.390Z inner break
2027-01-04T06:17:10.753Z outer break
2027-01-04T06:17:11.116Z inner clear
2027-01-04T06:17:11.479Z outer clear
2027-01-04T06:17:30.390Z motion still
2027-01-04T09:00:07.913Z outer break
2027-01-04T09:00:08.321Z inner break
2027-01-04T09:00:08.730Z outer clear
2027-01-04T09:00:09.139Z inner clear
2027-01-04T09:00:09.913Z motion moving
2027-01-04T09:00:39.358Z outer break
2027-01-04T09:00:40.025Z inner break
2027-01-04T09:00:40.692Z outer clear
2027-01-04T09:00:41.358Z inner clear
2027-01-04T09:00:49.945Z outer break
2027-01-04T09:00:50.123Z inner break
2027-01-04T09:00:50.301Z outer clear
2027-01-04T09:00:50.480Z inner clear
2027-01-04T09:01:11.527Z outer break
2027-01-04T09:01:12.159Z inner break
2027-01-04T09:01:12.791Z outer clear
2027-01-04T09:01:13.423Z inner clear
2027-01-04T09:01:31.259Z outer break
2027-01-04T09:01:31.926Z inner break
2027-01-04T09:01:32.593Z inner clear
2027-01-04T09:01:33.259Z outer clear
2027-01-04T09:01:40.066Z outer break
2027-01-04T09:01:40.335Z inner break
2027-01-04T09:01:40.605Z outer clear
2027-01-04T09:01:40.874Z inner clear
2027-01-04T09:11:45.691Z outer break
2027-01-04T09:11:46.358Z inner break
2027-01-04T09:11:47.025Z inner clear
2027-01-04T09:11:47.691Z outer clear
2027-01-04T09:12:15.850Z outer break
2027-01-04T09:12:16.517Z inner break
2027-01-04T09:12:17.184Z inner clear
2027-01-04T09:12:17.850Z outer clear
2027-01-04T09:12:45.512Z inner break
2027-01-04T09:12:45.790Z outer break
2027-01-04T09:12:46.069Z inner clear
2027-01-04T09:12:46.347Z outer clear
2027-01-04T09:12:58.323Z inner break
2027-01-04T09:12:58.562Z outer break
2027-01-04T09:12:58.801Z inner clear
2027-01-04T09:12:59.039Z outer clear
2027-01-04T09:13:13.775Z inner break
2027-01-04T09:13:14.141Z outer break
2027-01-04T09:13:14.508Z inner clear
2027-01-04T09:13:14.875Z outer clear
2027-01-04T09:13:44.809Z inner break
2027-01-04T09:13:45.010Z outer break
2027-01-04T09:13:45.210Z inner clear
2027-01-04T09:13:45.411Z outer clear
2027-01-04T09:14:23.486Z inner break
2027-01-04T09:14:23.665Z outer break
2027-01-04T09:14:23.844Z inner clear
2027-01-04T09:14:24.023Z outer clear
2027-01-04T09:14:41.715Z inner break
2027-01-04T09:14:41.903Z outer break
2027-01-04T09:14:42.092Z inner clear
2027-01-04T09:14:42.280Z outer clear
2027-01-04T09:15:10.024Z inner break
2027-01-04T09:15:10.290Z outer break
2027-01-04T09:15:10.557Z inner clear
2027-01-04T09:15:10.823Z outer clear
2027-01-04T09:15:30.024Z motion still
2027-01-04T13:00:35.013Z outer break
2027-01-04T13:00:35.297Z inner break
2027-01-04T13:00:35.580Z outer clear
2027-01-04T13:00:35.864Z inner clear
2027-01-04T13:00:37.013Z motion moving
2027-01-04T13:00:53.286Z outer break
2027-01-04T13:00:53.664Z inner break
2027-01-04T13:00:54.041Z outer clear
2027-01-04T13:00:54.418Z inner clear
2027-01-04T13:01:00.573Z outer break
2027-01-04T13:01:01.053Z inner break
2027-01-04T13:01:01.532Z outer clear
2027-01-04T13:01:02.012Z inner clear
2027-01-04T13:01:11.402Z outer break
2027-01-04T13:01:11.607Z inner break
2027-01-04T13:01:11.812Z outer clear
2027-01-04T13:01:12.017Z inner clear
2027-01-04T13:01:20.389Z outer break
2027-01-04T13:01:21.056Z inner break
2027-01-04T13:01:21.722Z outer clear
2027-01-04T13:01:22.389Z inner clear
2027-01-04T13:01:45.688Z outer break
2027-01-04T13:01:45.906Z inner break
2027-01-04T13:01:46.125Z outer clear
2027-01-04T13:01:46.344Z inner clear
2027-01-04T13:01:55.063Z inner break
2027-01-04T13:01:55.096Z outer break
2027-01-04T13:01:55.130Z inner clear
2027-01-04T13:01:55.163Z outer clear
2027-01-04T13:02:02.746Z outer break
2027-01-04T13:02:03.030Z inner break
2027-01-04T13:02:03.314Z outer clear
2027-01-04T13:02:03.599Z inner clear
2027-01-04T13:02:11.747Z outer break
2027-01-04T13:02:11.909Z inner break
2027-01-04T13:02:12.071Z outer clear
2027-01-04T13:02:12.233Z inner clear
2027-01-04T13:02:31.221Z outer break
2027-01-04T13:02:31.565Z inner break
2027-01-04T13:02:31.909Z outer clear
2027-01-04T13:02:32.253Z inner clear
2027-01-04T13:02:52.003Z outer break
2027-01-04T13:02:52.178Z inner break
2027-01-04T13:02:52.354Z outer clear
2027-01-04T13:02:52.530Z inner clear
2027-01-04T13:13:16.005Z inner break
2027-01-04T13:13:16.285Z outer break
2027-01-04T13:13:16.565Z inner clear
2027-01-04T13:13:16.845Z outer clear
2027-01-04T13:13:21.959Z inner break
2027-01-04T13:13:22.339Z outer break
2027-01-04T13:13:22.719Z inner clear
2027-01-04T13:13:23.100Z outer clear
2027-01-04T13:13:29.206Z inner break
2027-01-04T13:13:29.500Z outer break
2027-01-04T13:13:29.793Z inner clear
2027-01-04T13:13:30.087Z outer clear
2027-01-04T13:14:05.398Z inner break
2027-01-04T13:14:05.657Z outer break
2027-01-04T13:14:05.915Z inner clear
2027-01-04T13:14:06.173Z outer clear
2027-01-04T13:14:23.014Z inner break
2027-01-04T13:14:23.172Z outer break
2027-01-04T13:14:23.329Z inner clear
2027-01-04T13:14:23.486Z outer clear
2027-01-04T13:14:35.974Z inner break
2027-01-04T13:14:36.119Z outer break
2027-01-04T13:14:36.263Z inner clear
2027-01-04T13:14:36.407Z outer clear
2027-01-04T13:14:49.579Z outer break
2027-01-04T13:14:49.612Z inner break
2027-01-04T13:14:49.646Z outer clear
2027-01-04T13:14:49.679Z inner clear
2027-01-04T13:15:03.157Z inner break
2027-01-04T13:15:03.704Z outer break
2027-01-04T13:15:04.250Z inner clear
2027-01-04T13:15:04.796Z outer clear
2027-01-04T13:15:10.689Z inner break
2027-01-04T13:15:10.841Z outer break
2027-01-04T13:15:10.993Z inner clear
2027-01-04T13:15:11.146Z outer clear
2027-01-04T13:15:32.953Z inner break
2027-01-04T13:15:33.127Z outer break
2027-01-04T13:15:33.302Z inner clear
2027-01-04T13:15:33.476Z outer clear
2027-01-04T13:15:44.016Z inner break
2027-01-04T13:15:44.412Z outer break
2027-01-04T13:15:44.808Z inner clear
2027-01-04T13:15:45.204Z outer clear
2027-01-04T13:16:04.016Z motion still
2027-01-04T16:00:11.420Z motion moving
2027-01-04T16:00:33.512Z outer break
2027-01-04T16:00:33.854Z inner break
2027-01-04T16:00:34.195Z outer clear
2027-01-04T16:00:34.536Z inner clear
2027-01-04T16:01:11.534Z outer break
2027-01-04T16:01:11.722Z inner break
2027-01-04T16:01:11.910Z outer clear
2027-01-04T16:01:12.098Z inner clear
2027-01-04T16:01:25.189Z outer break
2027-01-04T16:01:25.504Z inner break
2027-01-04T16:01:25.820Z outer clear
2027-01-04T16:01:26.135Z inner clear
2027-01-04T16:01:49.021Z outer break
2027-01-04T16:01:49.923Z inner break
2027-01-04T16:01:50.825Z outer clear
2027-01-04T16:01:51.727Z inner clear
2027-01-04T16:02:00.024Z outer break
2027-01-04T16:02:00.369Z inner break
2027-01-04T16:02:00.714Z outer clear
2027-01-04T16:02:01.059Z inner clear
2027-01-04T16:02:25.327Z outer break
2027-01-04T16:02:25.497Z inner break
2027-01-04T16:02:25.667Z outer clear
2027-01-04T16:02:25.838Z inner clear
2027-01-04T16:02:33.451Z outer break
2027-01-04T16:02:33.631Z inner break
2027-01-04T16:02:33.812Z outer clear
2027-01-04T16:02:33.993Z inner clear
2027-01-04T16:03:00.819Z outer break
2027-01-04T16:03:01.486Z inner break
2027-01-04T16:03:02.153Z outer clear
2027-01-04T16:03:02.819Z inner clear
2027-01-04T16:03:17.613Z outer break
2027-01-04T16:03:17.940Z inner break
2027-01-04T16:03:18.268Z outer clear
2027-01-04T16:03:18.595Z inner clear
2027-01-04T16:03:49.325Z outer break
2027-01-04T16:03:49.556Z inner break
2027-01-04T16:03:49.788Z outer clear
2027-01-04T16:03:50.020Z inner clear
2027-01-04T16:04:04.809Z outer break
2027-01-04T16:04:04.987Z inner break
2027-01-04T16:04:05.164Z outer clear
2027-01-04T16:04:05.342Z inner clear
2027-01-04T16:04:31.023Z outer break
2027-01-04T16:04:31.257Z inner break
2027-01-04T16:04:31.491Z outer clear
2027-01-04T16:04:31.725Z inner clear
2027-01-04T16:15:03.402Z inner break
2027-01-04T16:15:03.641Z outer break
2027-01-04T16:15:03.879Z inner clear
2027-01-04T16:15:04.117Z outer clear
2027-01-04T16:15:43.203Z inner break
2027-01-04T16:15:43.361Z outer break
2027-01-04T16:15:43.518Z inner clear
2027-01-04T16:15:43.676Z outer clear
2027-01-04T16:16:22.322Z inner break
2027-01-04T16:16:22.620Z outer break
2027-01-04T16:16:22.918Z inner clear
2027-01-04T16:16:23.216Z outer clear
2027-01-04T16:16:35.757Z inner break
2027-01-04T16:16:36.141Z outer break
2027-01-04T16:16:36.525Z inner clear
2027-01-04T16:16:36.909Z outer clear
2027-01-04T16:17:02.541Z inner break
2027-01-04T16:17:02.731Z outer break
2027-01-04T16:17:02.921Z inner clear
2027-01-04T16:17:03.110Z outer clear
2027-01-04T16:17:17.259Z inner break
2027-01-04T16:17:17.542Z outer break
2027-01-04T16:17:17.824Z inner clear
2027-01-04T16:17:18.107Z outer clear
2027-01-04T16:17:56.318Z inner break
2027-01-04T16:17:56.984Z outer break
2027-01-04T16:17:57.651Z inner clear
2027-01-04T16:17:58.318Z outer clear
2027-01-04T16:18:12.207Z inner break
2027-01-04T16:18:12.563Z outer break
2027-01-04T16:18:12.918Z inner clear
2027-01-04T16:18:13.273Z outer clear
2027-01-04T16:18:29.701Z inner break
2027-01-04T16:18:29.867Z outer break
2027-01-04T16:18:30.032Z inner clear
2027-01-04T16:18:30.198Z outer clear
2027-01-04T16:19:06.341Z inner break
2027-01-04T16:19:07.083Z outer break
2027-01-04T16:19:07.825Z inner clear
2027-01-04T16:19:08.566Z outer clear
2027-01-04T16:19:11.804Z inner break
2027-01-04T16:19:12.117Z outer break
2027-01-04T16:19:12.430Z inner clear
2027-01-04T16:19:12.743Z outer clear
2027-01-04T16:19:44.996Z inner break
2027-01-04T16:19:45.310Z outer break
2027-01-04T16:19:45.624Z inner clear
2027-01-04T16:19:45.938Z outer clear
2027-01-04T16:20:02.253Z inner break
2027-01-04T16:20:02.477Z outer break
2027-01-04T16:20:02.701Z inner clear
2027-01-04T16:20:02.925Z outer clear
2027-01-04T16:20:22.253Z motion still
2027-01-04T19:00:12.136Z outer break
2027-01-04T19:00:12.703Z inner break
2027-01-04T19:00:13.270Z outer clear
2027-01-04T19:00:13.836Z inner clear
2027-01-04T19:00:14.136Z motion moving
2027-01-04T19:00:38.072Z outer break
2027-01-04T19:00:38.427Z inner break
2027-01-04T19:00:38.781Z outer clear
2027-01-04T19:00:39.136Z inner clear
2027-01-04T19:00:57.386Z outer break
2027-01-04T19:00:57.783Z inner break
2027-01-04T19:00:58.179Z outer clear
2027-01-04T19:00:58.576Z inner clear
2027-01-04T19:01:14.966Z outer break
2027-01-04T19:01:15.599Z inner break
2027-01-04T19:01:16.233Z outer clear
2027-01-04T19:01:16.866Z inner clear
2027-01-04T19:01:34.871Z outer break
2027-01-04T19:01:35.234Z inner break
2027-01-04T19:01:35.597Z outer clear
2027-01-04T19:01:35.960Z inner clear
2027-01-04T19:01:57.116Z outer break
2027-01-04T19:01:57.420Z inner break
2027-01-04T19:01:57.724Z outer clear
2027-01-04T19:01:58.028Z inner clear
2027-01-04T19:02:24.296Z outer break
2027-01-04T19:02:24.638Z inner break
2027-01-04T19:02:24.980Z outer clear
2027-01-04T19:02:25.322Z inner clear
2027-01-04T19:02:41.527Z outer break
2027-01-04T19:02:41.849Z inner break
2027-01-04T19:02:42.171Z outer clear
2027-01-04T19:02:42.494Z inner clear
2027-01-04T19:03:03.486Z outer break
2027-01-04T19:03:03.632Z inner break
2027-01-04T19:03:03.777Z outer clear
2027-01-04T19:03:03.923Z inner clear
2027-01-04T19:03:31.476Z outer break
2027-01-04T19:03:32.180Z inner break
2027-01-04T19:03:32.884Z outer clear
2027-01-04T19:03:33.589Z inner clear
2027-01-04T19:04:09.590Z outer break
2027-01-04T19:04:09.831Z inner break
2027-01-04T19:04:10.071Z outer clear
2027-01-04T19:04:10.312Z inner clear
2027-01-04T19:04:45.601Z outer break
2027-01-04T19:04:45.754Z inner break
2027-01-04T19:04:45.908Z outer clear
2027-01-04T19:04:46.061Z inner clear
2027-01-04T19:05:16.386Z outer break
2027-01-04T19:05:17.053Z inner break
2027-01-04T19:05:17.720Z inner clear
2027-01-04T19:05:18.386Z outer clear
2027-01-04T19:05:44.244Z outer break
2027-01-04T19:05:44.594Z inner break
2027-01-04T19:05:44.945Z outer clear
2027-01-04T19:05:45.296Z inner clear
2027-01-04T19:05:55.277Z outer break
2027-01-04T19:05:55.641Z inner break
2027-01-04T19:05:56.005Z outer clear
2027-01-04T19:05:56.370Z inner clear
2027-01-04T19:16:29.809Z inner break
2027-01-04T19:16:30.749Z outer break
2027-01-04T19:16:31.689Z inner clear
2027-01-04T19:16:32.628Z outer clear
2027-01-04T19:16:56.595Z inner break
2027-01-04T19:16:56.844Z outer break
2027-01-04T19:16:57.092Z inner clear
2027-01-04T19:16:57.340Z outer clear
2027-01-04T19:17:07.392Z inner break
2027-01-04T19:17:07.644Z outer break
2027-01-04T19:17:07.895Z inner clear
2027-01-04T19:17:08.147Z outer clear
2027-01-04T19:17:30.823Z outer break
2027-01-04T19:17:31.490Z inner break
2027-01-04T19:17:32.156Z inner clear
2027-01-04T19:17:32.823Z outer clear
2027-01-04T19:17:40.656Z inner break
2027-01-04T19:17:40.886Z outer break
2027-01-04T19:17:41.116Z inner clear
2027-01-04T19:17:41.345Z outer clear
2027-01-04T19:17:56.349Z inner break
2027-01-04T19:17:56.382Z outer break
2027-01-04T19:17:56.415Z inner clear
2027-01-04T19:17:56.449Z outer clear
2027-01-04T19:18:12.597Z inner break
2027-01-04T19:18:12.985Z outer break
2027-01-04T19:18:13.373Z inner clear
2027-01-04T19:18:13.761Z outer clear
2027-01-04T19:18:41.512Z inner break
2027-01-04T19:18:41.786Z outer break
2027-01-04T19:18:42.061Z inner clear
2027-01-04T19:18:42.335Z outer clear
2027-01-04T19:18:56.122Z inner break
2027-01-04T19:18:56.302Z outer break
2027-01-04T19:18:56.481Z inner clear
2027-01-04T19:18:56.660Z outer clear
2027-01-04T19:19:35.192Z inner break
2027-01-04T19:19:35.859Z outer break
2027-01-04T19:19:36.526Z inner clear
2027-01-04T19:19:37.192Z outer clear
2027-01-04T19:19:49.218Z inner break
2027-01-04T19:19:49.381Z outer break
2027-01-04T19:19:49.544Z inner clear
2027-01-04T19:19:49.707Z outer clear
2027-01-04T19:20:11.032Z inner break
2027-01-04T19:20:11.392Z outer break
2027-01-04T19:20:11.751Z inner clear
2027-01-04T19:20:12.110Z outer clear
2027-01-04T19:20:38.644Z inner break
2027-01-04T19:20:38.785Z outer break
2027-01-04T19:20:38.927Z inner clear
2027-01-04T19:20:39.068Z outer clear
2027-01-04T19:20:52.540Z inner break
2027-01-04T19:20:53.331Z outer break
2027-01-04T19:20:54.122Z inner clear
2027-01-04T19:20:54.913Z outer clear
2027-01-04T19:21:08.159Z inner break
2027-01-04T19:21:08.881Z outer break
2027-01-04T19:21:09.603Z inner clear
2027-01-04T19:21:10.325Z outer clear
2027-01-04T19:21:31.530Z outer break
2027-01-04T19:21:32.197Z inner break
2027-01-04T19:21:32.864Z inner clear
2027-01-04T19:21:33.530Z outer clear
2027-01-04T19:22:09.199Z inner break
2027-01-04T19:22:09.447Z outer break
2027-01-04T19:22:09.696Z inner clear
2027-01-04T19:22:09.945Z outer clear
2027-01-04T19:22:29.199Z motion still
2027-01-05T00:00:00.000Z motion still
