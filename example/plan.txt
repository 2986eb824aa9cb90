# Weeks are numbered by their order. To rearrange the course, move their lines.
known: 阿米娜 内罗毕

week: Greetings
words: 你 好 我 是 老师 学生 再见
text: texts/greetings.txt

week: Directions
words: 在 东 西 大 学校 的
text: texts/directions.txt

week: Animals
words: 研究 生命 动物 喜欢
text: texts/animals.txt

week: Shopping
words: 买 东西 书
text: texts/shopping.txt
text: texts/quiz.txt
