address,date,kind,label,visit,embeds,links
http://ferry.example/,1999-05-12T09:14:02Z,page,home-1,spring-99,logo.gif boat.jpg,timetable.html fares.html guestbook.html
http://ferry.example/logo.gif,1999-05-12T09:14:05Z,image,logo-1,spring-99,,
http://ferry.example/boat.jpg,1999-05-12T09:14:09Z,image,boat-1,spring-99,,
http://ferry.example/timetable.html,1999-05-12T09:15:40Z,page,times-1,spring-99,logo.gif route.gif,/ fares.html
http://ferry.example/fares.html,1999-08-30,page,fares-1,,logo.gif counter.cgi,/ mailto:office@ferry.example
http://ferry.example/logo.gif,1999-11-02,image,logo-1,,,
http://ferry.example/,2001-09-20T17:02:11Z,page,home-2,autumn-01,style.css logo.gif boat.jpg,timetable.html fares.html news/ http://tides.example/
http://ferry.example/style.css,2001-09-20T17:02:12Z,style,style-1,autumn-01,waves.gif,
http://ferry.example/logo.gif,2001-09-20T17:02:13Z,image,logo-2,autumn-01,,
http://ferry.example/waves.gif,2001-09-20T17:02:15Z,image,waves-1,autumn-01,,
http://ferry.example/timetable.html,2001-09-20T17:04:30Z,page,times-2,autumn-01,style.css logo.gif route.gif,/ fares.html
http://ferry.example/route.gif,2001-09-20T17:04:33Z,image,route-1,autumn-01,,
http://ferry.example/news/,2001-10-08T06:30:00Z,page,news-1,storm-01,../style.css ../logo.gif storm.jpg,/ storm.html
http://ferry.example/,2001-10-08T06:29:41Z,page,home-3,storm-01,style.css logo.gif,timetable.html news/
http://ferry.example/style.css,2002-02-14T11:00:03Z,style,style-1,winter-02,waves.gif,
http://ferry.example/logo.gif,2002-02-14T11:00:04Z,image,logo-2,winter-02,,
http://ferry.example/waves.gif,2002-02-14T11:00:06Z,image,waves-1,winter-02,,
http://ferry.example/fares.html,2002-02-14T11:00:01Z,page,fares-2,winter-02,style.css logo.gif,/
http://ferry.example/,20040701080000,page,home-4,summer-04,style.css logo.gif boat.jpg,timetable.html fares.html book/
http://ferry.example/style.css,20040701080002,style,style-2,summer-04,,
http://ferry.example/logo.gif,20040701080003,image,logo-3,summer-04,,
http://ferry.example/boat.jpg,20040701080005,image,boat-2,summer-04,,
http://ferry.example/timetable.html,20040701080112,page,times-3,summer-04,style.css logo.gif route.gif,/ book/
