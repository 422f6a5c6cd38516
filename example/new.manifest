layer FROM base
file 20 081ef9d5367595d16e30b4b4549d9f43537320508b4ce0788963e10e4f808857 /etc/hosts
file 8 0e90e1aa36481e399939d32680dab2005c299f2bb9c3ba6b151ac0cc821fec7a /etc/motd
file 1 de7d1b721a1e0632b7cf04edf5032c8ecffa9f9a08492152b926f1a5a7e765d7 /var/cache/apt/index
file 4 0d6e4079e36703ebd37c00722f5891d28b0e2811dc114b129215123adcce3605 /var/cache/apt/lists/main

layer RUN tidy
delete /etc/motd
opaque /var/cache/apt
file 0 e3b0c44298fc1c149afbf4c8996fb92427ae41e4649b934ca495991b7852b855 /var/cache/apt/lock

layer COPY shop /srv/shop
file 25 ed8a05129bc621dc53313812f7ee70922db5aed2fc8187b3c7b11ef5382a0446 /srv/shop/config.toml
file 8 19816dff879ea505539d06cea783d3f614c141d7e06d72de397ed8c2dbee00ff /srv/shop/server
file 11 2ea5fa5917ad9f4ae1f4d175f105fcb0c0e4d5955b157d423a5c87458d325c7a /srv/shop/terms of sale.txt

end
