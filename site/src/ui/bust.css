.bust {
  display: block;
  width: 100%;
  height: auto;
  background: radial-gradient(circle at 50% 40%, #dbe3dc, #a9bcb6);
}
