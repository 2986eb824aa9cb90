# A real course needs a full dictionary, such as CC-CEDICT.
大学 dàxué university
大象 dàxiàng elephant
东西 dōngxi thing
命 mìng life; fate
生命 shēngmìng life
研究 yánjiū to research
研究生 yánjiūshēng graduate student
