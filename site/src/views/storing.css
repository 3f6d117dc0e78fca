/* A change may be made far down a long page. */
.unstored { position: sticky; top: 3.25rem; z-index: 2 }
.unstored span { flex: 1 1 24rem }
