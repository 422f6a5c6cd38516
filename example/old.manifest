layer FROM base
file 20 081ef9d5367595d16e30b4b4549d9f43537320508b4ce0788963e10e4f808857 /etc/hosts
file 8 0e90e1aa36481e399939d32680dab2005c299f2bb9c3ba6b151ac0cc821fec7a /etc/motd
file 1 de7d1b721a1e0632b7cf04edf5032c8ecffa9f9a08492152b926f1a5a7e765d7 /var/cache/apt/index
file 4 0d6e4079e36703ebd37c00722f5891d28b0e2811dc114b129215123adcce3605 /var/cache/apt/lists/main

layer COPY shop /srv/shop
file 26 e305be62e240280518fb79f64bf658586d4da7ec302712768e27e4dac6799ac1 /srv/shop/config.toml
file 8 1d9e4d94fd19b5bfbcacb70aa6b1f372b96c61171c540ea664e7923caf2bfd2c /srv/shop/server
file 11 2ea5fa5917ad9f4ae1f4d175f105fcb0c0e4d5955b157d423a5c87458d325c7a /srv/shop/terms of sale.txt

end
