@import "stet/look";

@palette { color: #f0384e }

.room {
  display: grid;
  place-items: center;
  height: 100dvh;
  background: #05060f;
}

.globe {
  height: 96dvh;
  aspect-ratio: 224 / 262;
}
