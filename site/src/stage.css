.stage { display: block; width: 100%; max-height: max(100svh - 17rem, 20rem); overflow: visible; user-select: none }

@media (max-width: 760px) {
  .stage { max-height: max(39svh, 15rem) }
}
