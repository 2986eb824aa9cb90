我喜欢大象。
老师研究生命，你研究动物。
