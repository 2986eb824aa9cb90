1. 老师在____。（东 / 西）
2. 阿米娜是好学生，喜欢研究动物。
