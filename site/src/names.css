.names { word-spacing: -0.12em }
.names:not(:last-child), .name:last-of-type { margin-right: 0.1em }

.name {
  position: relative;
  display: inline-block;
  min-width: 1.45em;
  padding: 0 0.38em;
  border-radius: 1em;
  color: #fff;
  font-size: 0.9em;
  font-weight: 700;
  line-height: 1.45;
  text-align: center;
}
