/* These are the morning's colors. The later hours change some of them. */
.atrium {
  --wall: #efe3cb;
  --trim: #dfcdab;
  --alcove: #e9dbbf;
  --sky-top: #b5dbea;
  --sky-bottom: #fbf2da;
  --beam: #fffbe9;
  --night: 0;
  --line: #23303d;
  --hinted: #0b8a5f;
  display: block;
  width: 100%;
  touch-action: pinch-zoom;
  user-select: none;
}

.noon {
  --wall: #e7e9dc;
  --trim: #cfd5c0;
  --alcove: #dee2d0;
  --sky-top: #92cbee;
  --sky-bottom: #e3f3f8;
}

.evening {
  --wall: #ecd0b4;
  --trim: #d8b393;
  --alcove: #e4c4a6;
  --sky-top: #b7a3d0;
  --sky-bottom: #ffc88a;
  --beam: #ffe6b3;
}

.night {
  --wall: #2b3550;
  --trim: #3a4666;
  --alcove: #273049;
  --sky-top: #0f1630;
  --sky-bottom: #2f4478;
  --beam: #b9ccff;
  --night: 1;
  --line: #f6efdf;
  --hinted: #63e6be;
  --warm: #ffa45c;
  --cool: #7cc7f2;
  --slowing: #9775fa;
  --stall: #ff6b5e;
}

/* On a phone that's turned sideways the hall fills the screen, so a swipe on it has to scroll. */
@media (max-height: 32rem) { .atrium { touch-action: pan-y pinch-zoom } }
