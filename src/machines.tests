test "a machine gives its settings in any order, and keeps its name as it was typed" {
  name = each("cores=16,disk=2.5,memory=32GB", "memory=032GB,disk=2.50,cores=016")
  expect parse(name) == Machine { name, cores: 16, disk: 2.5, memory: 32 }
}

test "each setting can stand alone, at either end of its range" {
  n = each(1, 1_000_000)
  expect parse("cores={n}") == Machine { name: "cores={n}", cores: n }
  expect parse("disk={n}") == Machine { name: "disk={n}", disk: Factor(n) }
  expect parse("memory={n}GB") == Machine { name: "memory={n}GB", memory: n }
}

test "a setting has to be one of the three" {
  name = each("", ",", "8", "cores", "=8", "gpu=1", "Cores=8", "cores=8,", "cores=8, disk=2")
  expect parse(name) fails :unknown_setting
}

test "no setting can be given twice, even with the same value" {
  name = each("cores=8,cores=8", "disk=1,cores=8,disk=3", "memory=1GB,memory=2GB")
  expect parse(name) fails :repeated_setting
}

test "cores are a whole number" {
  value = each("", "0", "-8", "+8", "8.0", "1e2", "8=8", "1000001", "99999999999999999999")
  expect parse("cores={value}") fails :bad_cores
}

test "the disk is a factor" {
  value = each("", "0", "0.99", "-2", "2.555", "2x", "NaN", "1000000.01", "1e999")
  expect parse("disk={value}") fails :bad_disk
}

test "memory is whole gigabytes" {
  value = each("", "GB", "8", "0GB", "1.5GB", "8gb", "8 GB", "8GiB", "8000MB", "1000001GB")
  expect parse("memory={value}") fails :bad_memory
}
