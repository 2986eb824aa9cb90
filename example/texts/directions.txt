我的学校在内罗毕。
老师在东，学生在西。
你的东西在大学。
