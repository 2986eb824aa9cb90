test "Chinese and English punctuation both separate words" {
  expect fields(" 你，好、我; 他\u{3000}她/它") == ["你", "好", "我", "他", "她", "它"]
  expect fields("因为……所以...") == ["因为", "所以"]
}

test "a word has a Chinese character, and no pinyin or brackets" {
  expect is_word(each("好", "T恤", "pH值", "3D打印", "卡尔·马克思"))
  expect not is_word(each("", "OK", "好hǎo", "一点(儿)", "好。"))
}
