学生在学校买东西。
我喜欢买书。
