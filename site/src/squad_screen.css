.trainee, .trend { display: flex; align-items: center; gap: 0.75rem }
.trainee { padding-block: 0.35rem }
.trainee a { font-weight: 600 }
.trainee small { display: block }
.search { width: 16rem }
