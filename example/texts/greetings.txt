你好！我是老师。
阿米娜是学生。再见！
