test large_bin_of {
  2048          => 512
  2172          => 512
  2176          => 513
  4096          => 528
  2_147_483_644 => 831
}
